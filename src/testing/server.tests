// Starts the real main on a simulated network and clock, for the length of one scenario.
import server/scenarios
import ../main

// Two sets and three loads, with tanks and a battery that run out within minutes.
pub const test_site: [u8] = embed "../test_site.json"

// The site that README.md and the tickets use.
pub const example_site: [u8] = embed "../../site.json"

pub fn with_test_site(scenario: fn()) { with_site(test_site, scenario) }

pub fn with_example_site(scenario: fn()) { with_site(example_site, scenario) }

// Time stands still in this server, except for `advance`.
pub fn with_site(site_file: [u8], scenario: fn()) {
  with_flags(["--manual-clock"], site_file, scenario)
}

pub fn with_real_clock(site_file: [u8], scenario: fn()) { with_flags([], site_file, scenario) }

fn with_flags(flags: [Str], site_file: [u8], scenario: fn()) {
  scenarios.run(
    main.main,
    settings: ["--listen", "127.0.0.1:8090", "--site", "site.json"] + flags,
    files: [("site.json", site_file)],
    scenario,
  )
}
