<!doctype html>
<html lang="en">
<head>
  <meta charset="utf-8">
  <meta name="viewport" content="width=device-width, initial-scale=1">
  <title>Parts Drawer Search</title>
  <meta name="description" content="Finds the resistor or capacitor you need among your own drawers, alone or in twos and threes.">
  %SCRIPTS%
  %STYLES%
</head>
<body></body>
</html>
