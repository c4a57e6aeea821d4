.fog { opacity: 0; visibility: hidden; backdrop-filter: blur(14px); transition: opacity 0.7s, visibility 0.7s }
.fog.thick { opacity: 1; visibility: visible; transition-duration: 1.2s }

.writing { fill: none; stroke: #111; stroke-width: 17; stroke-linecap: round; stroke-linejoin: round; filter: blur(1.5px) }
