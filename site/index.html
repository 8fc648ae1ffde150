<!doctype html>
<html lang="en">
<head>
  <meta charset="utf-8">
  <meta name="viewport" content="width=device-width, initial-scale=1">
  <title>Two Resistors From the Drawer</title>
  <meta name="description" content="A voltage divider calculator that chooses from the resistors you have, and checks tolerance, loading and battery drain.">
  <link rel="icon" href="/icon.svg" type="image/svg+xml">
  %SCRIPTS%
  %STYLES%
</head>
<body></body>
</html>
