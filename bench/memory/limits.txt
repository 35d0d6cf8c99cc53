  may read /proc/self/status
