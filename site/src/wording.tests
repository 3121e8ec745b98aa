expect share(0, 0) == "0%" and share(1, 4) == "25%" and share(7, 7) == "100%"
expect share(2, 3) == "66.6%" and share(37, 43) == "86.0%"
expect share(89_999, 100_000) == "89.9%"
expect share(30_001, 100_000) == "over 30%"
expect share(1, 5000) == "under 0.1%"
