.sky { --overcast: 0; --sunshine: 0; }
[data-weather="sun"] { --zenith: #1a62b4; --horizon: #d9ecdf; --cloud: #fff; --sunshine: 1; }
[data-weather="wind"] { --zenith: #2b6484; --horizon: #d5dcc2; --cloud: #dde8e8; --sunshine: 0.4; }
[data-weather="drizzle"] { --zenith: #475d76; --horizon: #b1bfc4; --cloud: #76879b; --overcast: 1; }
[data-weather="storm"] { --zenith: #1f203e; --horizon: #6d6a8c; --cloud: #1c1d33; --overcast: 1; }
[data-weather="snow"] { --zenith: #4b5b88; --horizon: #e2dbe6; --cloud: #959fbd; --overcast: 0.6; }

stop, .cloud, .overcast, .sunshine, .rainbow { transition: stop-color 3s, fill 3s, opacity 3s; }

.zenith { stop-color: var(--zenith); }
.midway { stop-color: color-mix(in oklab, var(--zenith) 76%, var(--horizon)); }
.horizon { stop-color: var(--horizon); }
.sunshine { fill: #fff1b8; opacity: var(--sunshine); }
.rainbow { fill: none; stroke-width: 8.5; }
.overcast { fill: var(--cloud); opacity: var(--overcast); }
.cloud { fill: var(--cloud); opacity: 0.5; animation: drift 50s ease-in-out infinite alternate; }
.lightning { fill: #f4eeff; opacity: 0; animation: flash 1.3s ease-out; }

@keyframes drift { to { transform: translateX(170px); } }
@keyframes flash { 8% { opacity: 1; } }
