<!doctype html>
<html lang="en">
<head>
  <meta charset="utf-8">
  <meta name="viewport" content="width=device-width, initial-scale=1">
  <title>Card in the Spokes</title>
  <meta name="description" content="Spin a bicycle wheel against playing cards, and hear the ticks blur into a motor.">
  %SCRIPTS%
  %STYLES%
</head>
<body></body>
</html>
