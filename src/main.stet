import cli
import ./plates { Plate }

// Checks whether a microplate's control wells can correct drift and edge evaporation.
data Options {
  plate: Plate,  // ROWSxCOLUMNS, or a standard number of wells such as 96
}

Options is cli.Cli { plate as "--plate SIZE" }

fn main() -> u8 {
  options = cli.read<Options>("platebias") catch e { return cli.report(e) }
  plate = options.plate
  edge_count = plate.wells().count(well => plate.is_edge(well))
  Console.print("{plate} plate, with {edge_count} edge wells")
  0
}
