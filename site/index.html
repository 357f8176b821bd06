<!doctype html>
<html lang="en">
<head>
  <meta charset="utf-8">
  <meta name="viewport" content="width=device-width, initial-scale=1">
  <title>Dry Feet at the Ford</title>
  <meta name="description" content="Stack loose slabs across a flooded ford, until they hold a walker and her donkey.">
  %SCRIPTS%
  %STYLES%
</head>
<body></body>
</html>
