<!doctype html>
<html lang="en">
<head>
  <meta charset="utf-8">
  <meta name="viewport" content="width=device-width, initial-scale=1">
  <title>The One Star Scarecrow</title>
  <meta name="description" content="Fling a rubbery scarecrow, and watch the crows do ever ruder impressions of it.">
  <link rel="icon" href="/star.svg">
  %SCRIPTS%
  %STYLES%
</head>
<body></body>
</html>
