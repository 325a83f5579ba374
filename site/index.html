<!doctype html>
<html lang="en">
<head>
  <meta charset="utf-8">
  <meta name="viewport" content="width=device-width, initial-scale=1">
  <title>How the Bench Splits</title>
  <meta name="description" content="Write a practice appeal, tally its panel judge by judge and issue by issue, and see when the two counts name different winners.">
  %SCRIPTS%
  %STYLES%
</head>
<body></body>
</html>
