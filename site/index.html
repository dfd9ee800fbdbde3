<!doctype html>
<html lang="en">
<head>
  <meta charset="utf-8">
  <meta name="viewport" content="width=device-width, initial-scale=1">
  <meta name="description" content="Used cars ranked by how far they fall below comparable cars, with the comparisons behind each verdict.">
  <title>Used Cars Fairly Priced</title>
  %SCRIPTS%
  %STYLES%
</head>
<body></body>
</html>
