<!doctype html>
<html lang="en">
<head>
  <meta charset="utf-8">
  <meta name="viewport" content="width=device-width, initial-scale=1">
  <meta name="description" content="Run a film set against a setting sun, and see which scenes still cut together.">
  <title>Making the Shooting Day</title>
  %SCRIPTS%
  %STYLES%
</head>
<body></body>
</html>
