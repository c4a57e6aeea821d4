<!doctype html>
<html lang="en">
<head>
  <meta charset="utf-8">
  <meta name="viewport" content="width=device-width, initial-scale=1">
  <meta name="description" content="A game for long red lights. Watch the wipers and the turn signal drift apart, and call the moment when they land together.">
  <meta name="theme-color" content="#0a0d16">
  <link rel="icon" href="icon.svg">
  <title>Wipers and Turn Signal</title>
  %SCRIPTS%
  %STYLES%
</head>
<body></body>
</html>
