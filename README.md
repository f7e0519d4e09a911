# Drill Core Strip Log
A terminal viewer that lines up rock types, copper grades and lost core by depth, and outlines the
stretches that are rich enough to test.
