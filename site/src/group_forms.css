.hint { flex: 1 0 100%; max-width: none; margin: 0 }
