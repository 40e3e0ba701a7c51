<!doctype html>
<html lang="en">
<head>
  <meta charset="utf-8">
  <meta name="viewport" content="width=device-width, initial-scale=1">
  <title>Draw the Trend First</title>
  <meta name="description" content="Sketch the second half of each chart, and then see how your beliefs differ from the evidence.">
  %SCRIPTS%
  %STYLES%
</head>
<body></body>
</html>
