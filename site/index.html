<!doctype html>
<html lang="en">
<head>
  <meta charset="utf-8">
  <meta name="viewport" content="width=device-width, initial-scale=1">
  <title>Permits Before They Expire</title>
  <meta name="description" content="Find the window for ordering each survey, review and filing, so that all are valid when they are needed.">
  %SCRIPTS%
  %STYLES%
</head>
<body></body>
</html>
