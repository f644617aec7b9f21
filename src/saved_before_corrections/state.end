
3496414249 6393 17 2 4317
