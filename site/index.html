<!doctype html>
<html lang="en">
<head>
  <meta charset="utf-8">
  <meta name="viewport" content="width=device-width, initial-scale=1">
  <title>Spires upon Spires</title>
  <meta name="description" content="Draw half a temple tower, and smaller copies bud from its shoulders. Print the cluster, or plot it with a pen.">
  %SCRIPTS%
  %STYLES%
</head>
<body></body>
</html>
