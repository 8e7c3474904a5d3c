.bird { opacity: 0; transform: translate(170px, -130px) rotate(-25deg); transition: opacity 1.2s, transform 1.2s ease-in; }
.bird.perched { opacity: 1; transform: none; transition: none; animation: alight 1.4s ease-out; }

.back { fill: var(--back); }
.breast { fill: var(--breast); }

.blackbird { --back: #22222a; --breast: #34343f; }
.chickadee { --back: #3c4654; --breast: #f4ead6; }
.robin { --back: #70543c; --breast: #e8683a; }
.finch { --back: #77702b; --breast: #f7d842; }
.dove { --back: #ddd5de; --breast: #f3dfe0; }

@keyframes alight { from { opacity: 0; transform: translate(-170px, -110px); } }
