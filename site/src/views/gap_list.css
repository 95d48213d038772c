ol { margin: 0 }
