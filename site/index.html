<!doctype html>
<html lang="en">
<head>
  <meta charset="utf-8">
  <meta name="viewport" content="width=device-width, initial-scale=1">
  <title>Addressed With Little Drawings</title>
  %SCRIPTS%
  %STYLES%
</head>
<body></body>
</html>
