.shifts { display: grid; }
