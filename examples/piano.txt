obstacle piano: 20,14 24,14 24,17 20,17
