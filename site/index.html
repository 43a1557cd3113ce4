<!doctype html>
<html lang="en">
<head>
  <meta charset="utf-8">
  <meta name="viewport" content="width=device-width, initial-scale=1">
  <title>Whine in the Tent</title>
  <meta name="description" content="A puzzle in which you are the mosquito. Make the campers swat, and steer their misses into opening the tent.">
  %SCRIPTS%
  %STYLES%
</head>
<body></body>
</html>
