P2
3 2
255
240 135 31
247 191 135
