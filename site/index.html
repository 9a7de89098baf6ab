<!doctype html>
<html lang="en">
<head>
  <meta charset="utf-8">
  <meta name="viewport" content="width=device-width, initial-scale=1">
  <title>Heat Arrivals Board</title>
  <meta name="description" content="A winter day on a district heating network, replayed as an arrivals board.">
  %SCRIPTS%
  %STYLES%
</head>
<body></body>
</html>
