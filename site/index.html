<!doctype html>
<html lang="en">
<head>
  <meta charset="utf-8">
  <meta name="viewport" content="width=device-width, initial-scale=1">
  <title>Logs Settling in the Grate</title>
  %SCRIPTS%
  %STYLES%
</head>
<body></body>
</html>
