<!doctype html>
<html lang="en">
<head>
  <meta charset="utf-8">
  <meta name="viewport" content="width=device-width, initial-scale=1">
  <title>Whine in the Tent</title>
  <meta name="description" content="A puzzle in which you are the mosquito. Make the campers swat, and steer their misses into opening the tent.">
  <meta name="theme-color" content="#0f2527">
  <link rel="icon" href="/icon.svg" type="image/svg+xml">
  %SCRIPTS%
  %STYLES%
</head>
<body></body>
</html>
