<!doctype html>
<html lang="en">
<head>
  <meta charset="utf-8">
  <meta name="viewport" content="width=device-width, initial-scale=1">
  <title>Where to Set the Filler</title>
  <meta name="description" content="Finds the lowest fill setting that keeps light cans rare, and prices what an uneven filler gives away.">
  <link rel="icon" href="/can.svg">
  %SCRIPTS%
  %STYLES%
</head>
<body></body>
</html>
