@import "stet/look";

@palette { color: #ffb43a; gray: cool }

:root {
  --wipers: #5fd4ff;
  --signal: #ffb43a;
  --dog: #ff7fb0;
  --go: #4dea9c;
  --friend: #b79bff;
  --night: #0a0d16;
  --background: var(--night);
  --dash: #11151f;
  --rule: #2a3245;
  --ink: #eef2fb;
  --dim: #9aa6bd;
  --radius: 10px;
  --font-title: "Iowan Old Style", "Palatino Linotype", Palatino, Georgia, "Liberation Serif", serif;
}

html { color-scheme: dark }
body { color: var(--ink) }

/* Anything that belongs to a rhythm takes its color from one of these. */
.wipers { --part: var(--wipers) }
.signal { --part: var(--signal) }
.dog { --part: var(--dog) }

[data-grade="exact"], [data-grade="close"] { --grade: var(--go) }
[data-grade="near"] { --grade: #f4e06a }
[data-grade="wide"] { --grade: #ffa45c }
[data-grade="lost"] { --grade: #ff8078 }
