<!doctype html>
<html lang="en">
<head>
  <meta charset="utf-8">
  <meta name="viewport" content="width=device-width, initial-scale=1">
  <meta name="description" content="Raise an oasis of date palms, whose seedlings keep their secrets for seven years.">
  <link rel="icon" href="/icon.svg">
  <title>Seven Years to a Date</title>
  %SCRIPTS%
  %STYLES%
</head>
<body></body>
</html>
