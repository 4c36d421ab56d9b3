
2816723719 49754 99 2 5067
