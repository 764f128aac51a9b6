<!doctype html>
<html lang="en">
<head>
  <meta charset="utf-8">
  <meta name="viewport" content="width=device-width, initial-scale=1">
  <title>Effects Shot Register</title>
  <meta name="description" content="Compare each new edit with the delivered frames, and see which approvals still stand.">
  %SCRIPTS%
  %STYLES%
</head>
<body></body>
</html>
