<!doctype html>
<html lang="en">
<head>
  <meta charset="utf-8">
  <meta name="viewport" content="width=device-width, initial-scale=1">
  <title>Row Reduction Notebook</title>
  <meta name="description" content="Watch Gauss-Jordan elimination in exact fractions, and take over at any step.">
  %SCRIPTS%
  %STYLES%
</head>
<body></body>
</html>
