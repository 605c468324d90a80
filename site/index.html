<!doctype html>
<html lang="en">
<head>
  <meta charset="utf-8">
  <meta name="viewport" content="width=device-width, initial-scale=1">
  <meta name="description" content="Paste the checkpoint times of a bicycle race, and see its packs split, chase and merge.">
  <title>How the Pack Broke</title>
  %SCRIPTS%
  %STYLES%
</head>
<body></body>
</html>
