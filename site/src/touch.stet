// Taps on the bells by several fingers at once.
