<!doctype html>
<html lang="en">
<head>
  <meta charset="utf-8">
  <meta name="viewport" content="width=device-width, initial-scale=1">
  <title>Pass the Salt</title>
  <meta name="description" content="Bend a table, then send the salt on one long bank shot that visits every guest.">
  %SCRIPTS%
  %STYLES%
</head>
<body></body>
</html>
