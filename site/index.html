<!doctype html>
<html lang="en">
<head>
  <meta charset="utf-8">
  <meta name="viewport" content="width=device-width, initial-scale=1">
  <title>Gutter and Downspout Planner</title>
  <meta name="description" content="Draw your roof, slide the downspouts along the eaves, and see which gutter would overflow in a storm.">
  <link rel="icon" href="/icon.svg">
  %SCRIPTS%
  %STYLES%
</head>
<body></body>
</html>
