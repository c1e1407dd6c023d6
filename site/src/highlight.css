strong { color: white }
