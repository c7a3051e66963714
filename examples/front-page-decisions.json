{"decisions": [{"block": "notice", "with": "fair"}]}
