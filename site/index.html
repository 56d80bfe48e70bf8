<!doctype html>
<html lang="en">
<head>
  <meta charset="utf-8">
  <meta name="viewport" content="width=device-width, initial-scale=1">
  <title>The Way Grandmother Made It</title>
  <meta name="description" content="Carry a recipe for ground-baked rye bread through six generations, and then argue about it.">
  %SCRIPTS%
  %STYLES%
</head>
<body></body>
</html>
