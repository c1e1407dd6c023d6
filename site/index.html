<!doctype html>
<html lang="en">
<head>
  <meta charset="utf-8">
  <meta name="viewport" content="width=device-width, initial-scale=1">
  <title>The Blizzard Inquiry</title>
  <meta name="description" content="How one shake of Mother Holle’s quilt became a record blizzard.">
  %SCRIPTS%
  %STYLES%
</head>
<body></body>
</html>
