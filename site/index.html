<!doctype html>
<html lang="en">
<head>
  <meta charset="utf-8">
  <meta name="viewport" content="width=device-width, initial-scale=1">
  <title>Nine Friends, One Bill</title>
  <meta name="description" content="Split the check at a reunion dinner, where every share you propose wakes a twenty-year-old favor.">
  <meta name="theme-color" content="#21151a">
  <link rel="icon" href="/icon.svg">
  %SCRIPTS%
  %STYLES%
</head>
<body></body>
</html>
