// Works the map from the keyboard.
