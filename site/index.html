<!doctype html>
<html lang="en">
<head>
  <meta charset="utf-8">
  <meta name="viewport" content="width=device-width, initial-scale=1">
  <meta name="description" content="Follow a family ranch’s ownership through gifts, sales and deaths, in exact fractions.">
  <title>Shares in the Family Ranch</title>
  %SCRIPTS%
  %STYLES%
</head>
<body></body>
</html>
