<!doctype html>
<html lang="en">
<head>
  <meta charset="utf-8">
  <meta name="viewport" content="width=device-width, initial-scale=1">
  <title>Stones Before the Tide</title>
  <meta name="description" content="Heave stepping stones into a rising estuary, and get the whole family across.">
  <meta name="theme-color" content="#fbf4e4">
  <link rel="icon" href="icon.svg">
  %SCRIPTS%
  %STYLES%
</head>
<body></body>
</html>
