<!doctype html>
<html lang="en">
<head>
  <meta charset="utf-8">
  <meta name="viewport" content="width=device-width, initial-scale=1">
  <meta name="description" content="Walk the moving light at the pole of an airless moon, and dash into craters that never see the sun.">
  <title>Keep to the Sunlight</title>
  %SCRIPTS%
  %STYLES%
</head>
<body></body>
</html>
