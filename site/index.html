<!doctype html>
<html lang="en">
<head>
  <meta charset="utf-8">
  <meta name="viewport" content="width=device-width, initial-scale=1">
  <title>The Rolling Drum Cage</title>
  <meta name="description" content="Roll a drummer in a wheel across a stadium stage. Your speed is the tempo.">
  <meta name="theme-color" content="#05030b">
  %SCRIPTS%
  %STYLES%
</head>
<body></body>
</html>
