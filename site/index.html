<!doctype html>
<html lang="en">
<head>
  <meta charset="utf-8">
  <meta name="viewport" content="width=device-width, initial-scale=1">
  <title>Cutting Edge Life Log</title>
  <meta name="description" content="A log of tool changes that learns how cutting speed shortens life, and says when to replace the edge.">
  <link rel="icon" href="/insert.svg">
  %SCRIPTS%
  %STYLES%
</head>
<body></body>
</html>
