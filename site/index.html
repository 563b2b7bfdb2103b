<!doctype html>
<html lang="en">
<head>
  <meta charset="utf-8">
  <meta name="viewport" content="width=device-width, initial-scale=1">
  <title>Wheat for Fields Like Ours</title>
  <meta name="description" content="A wheat variety finder that ranks from only the trials that resemble your farm.">
  %SCRIPTS%
  %STYLES%
</head>
<body></body>
</html>
