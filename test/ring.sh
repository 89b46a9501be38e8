# A helper that the scripts here share.

# ring SIZE [SENSOR...] prints one round's readings: 400 for those sensors, and 565 for the rest.
ring() (
  size=$1
  shift
  seq "$size" | awk -v low=" $* " '{ print index(low, " " $1 " ") ? 400 : 565 }' | paste -sd, -
)
