<!doctype html>
<html lang="en">
<head>
  <meta charset="utf-8">
  <meta name="viewport" content="width=device-width, initial-scale=1">
  <title>Six Feet of Fall</title>
  <meta name="description" content="A game of dams, ponds and waterwheels. Five millers share one river, and it has only sixty feet to fall.">
  %SCRIPTS%
  %STYLES%
</head>
<body></body>
</html>
