<!doctype html>
<html lang="en">
<head>
  <meta charset="utf-8">
  <meta name="viewport" content="width=device-width, initial-scale=1">
  <meta name="description" content="A coworking dashboard that lays bookings over actual room use.">
  <title>Booked but Empty</title>
  %SCRIPTS%
  %STYLES%
</head>
<body></body>
</html>
