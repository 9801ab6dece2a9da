// A program that uses the package. It keeps the last reading from each of 9,000 sensors in a table
// that's 90% full, shows how crowded that is, and then forgets the sensors that have gone quiet.
import ../hopscotch { HopscotchMap, Options }

const sensor_count = 9000

data Reading { minute: Int, celsius: F64 }

const reading_size = 16

fn sensor_id(n: Int) -> Int { 70_000_000 + n * 64 }

fn print_report(readings: HopscotchMap<Reading>) {
  crowding = readings.crowding()
  Console.print("{readings.size} keys in {readings.capacity()} home slots")
  Console.print("  in the overflow list: {crowding.overflow_size}")
  Console.print("  full neighborhoods:   {crowding.full_neighborhoods}")
  if readings.insertions.moves_per_insertion() is some(moves) {
    Console.print("  moves per insertion:  {moves.to_fixed(3)}")
  }

  if readings.bytes_per_entry(reading_size) is some(bytes) {
    Console.print("  bytes per entry:      {bytes.to_fixed(1)}")
  }

  for key_count, homes in crowding.homes_by_key_count {
    if homes == 0 { continue }
    bar = "#".repeat((homes * 60).ceil_div(readings.capacity()))
    Console.print("  {"{homes}".pad_start(4)} homes have {key_count} {bar}")
  }
}

fn main() {
  var readings = HopscotchMap<Reading>.new(Options { expected_size: sensor_count })
  for n in 0..sensor_count {
    readings.put(sensor_id(n), Reading { minute: n % 60, celsius: 18.0 + F64(n % 8) / 2.0 })
  }

  print_report(readings)

  id = sensor_id(45)
  if readings.get(id) is some(reading) { Console.print("\nSensor {id} read {reading.celsius} C") }

  Console.print("Forgetting the sensors that were last heard before minute 30\n")
  var cursor = readings.cursor()
  while readings.next(edit cursor) is some(entry) {
    if entry.value.minute < 30 { readings.remove(entry.key) }
  }

  print_report(readings)
}
