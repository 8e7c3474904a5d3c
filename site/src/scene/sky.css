.sky { --overcast: 0; --sunshine: 0; }
[data-weather="sun"] { --zenith: #3579bd; --horizon: #d9ecdf; --cloud: #fff; --sunshine: 1; }
[data-weather="wind"] { --zenith: #41788f; --horizon: #d5dcc2; --cloud: #dde8e8; --sunshine: 0.4; }
[data-weather="drizzle"] { --zenith: #566b82; --horizon: #b1bfc4; --cloud: #76879b; --overcast: 1; }
[data-weather="storm"] { --zenith: #2b2c4a; --horizon: #6d6a8c; --cloud: #1c1d33; --overcast: 1; }
[data-weather="snow"] { --zenith: #5f6e97; --horizon: #e2dbe6; --cloud: #959fbd; --overcast: 0.6; }

stop, .cloud, .overcast, .sunshine, .rainbow { transition: stop-color 3s, fill 3s, opacity 3s; }

.zenith { stop-color: var(--zenith); }
.horizon { stop-color: var(--horizon); }
.sunshine { fill: #fff1b8; opacity: var(--sunshine); }
.rainbow { fill: none; stroke-width: 9.5; }
.overcast { fill: var(--cloud); opacity: var(--overcast); }
.cloud { fill: var(--cloud); opacity: 0.5; animation: drift 50s ease-in-out infinite alternate; }
.lightning { fill: #f4eeff; opacity: 0; animation: flash 1.3s ease-out; }

@keyframes drift { to { transform: translateX(170px); } }
@keyframes flash { 8% { opacity: 1; } }
