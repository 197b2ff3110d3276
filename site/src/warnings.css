.warning { overflow-wrap: anywhere }
