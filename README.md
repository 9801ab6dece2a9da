# hopscotch
A hopscotch hash map from integer keys to fixed-size values, as a Stet package.
