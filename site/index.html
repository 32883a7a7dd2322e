<!doctype html>
<html lang="en">
<head>
  <meta charset="utf-8">
  <meta name="viewport" content="width=device-width, initial-scale=1">
  <meta name="description" content="A run-by-run log that removes a wind tunnel's drift, and shows whether a season of small gains adds up on the whole car.">
  <title>Wind Tunnel Gain Ledger</title>
  <link rel="icon" href="./icon.svg">
  %SCRIPTS%
  %STYLES%
</head>
<body></body>
</html>
