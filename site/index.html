<!doctype html>
<html lang="en">
<head>
  <meta charset="utf-8">
  <meta name="viewport" content="width=device-width, initial-scale=1">
  <title>Is the slowdown real?</title>
  <meta name="description" content="A benchmark interview that stops when it can call a slowdown real, negligible or unresolved.">
  %SCRIPTS%
  %STYLES%
</head>
<body></body>
</html>
