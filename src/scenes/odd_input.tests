// One ledger meets keys, numbers and names that are easy to misread. Each stage carries on from the
// one before.
import server/scenarios { close, send_sigterm, start }
import ./helpers { output_of, refusal_of, refusal_with, send, token_a, token_b, with_new_ledger }

with scenarios

// Starts the server with token A for north, and token B under this name.
fn serve_b_as(name: Str) {
  start(["TABLETS=north:{token_a},{name}:{token_b}"])
  expect send("north", "HELLO {token_a}") == "OK north"
  expect send("south", "HELLO {token_b}") == "OK {name}"
}

fn stop_serving() {
  for connection in ["north", "south"] { close(connection) }
  send_sigterm()
}

fn list_keys_in_ascii_order() {
  serve_b_as("south")
  for i, key in ["a", "A", "9", "10", "_", "-"] {
    expect send("north", "REQUEST {key} 1") == "OK {key} {i + 1}-{i + 1} offered none"
  }

  expect send("north", "LIST") == """
    OK 6 end
    - 6-6 offered none
    10 4-4 offered none
    9 3-3 offered none
    A 2-2 offered none
    _ 5-5 offered none
    a 1-1 offered none
    """
  expect send("north", "LIST B") == "OK 2 end\n_ 5-5 offered none\na 1-1 offered none"
}

fn keep_leading_zeros_only_in_keys() {
  for count in ["010", "10"] {
    expect send("south", "REQUEST 07 {count}") == "OK 07 7-16 offered none"
  }

  expect send("south", "RETURN 07 015-016") == "OK 07 7-16 offered 15-16"
  expect send("south", "ACK 7") == "ERR no_lease"
  stop_serving()
}

fn take_a_retyped_name_for_a_new_tablet() {
  serve_b_as("South")
  expect send("south", "LIST") == "OK 0 end"
  expect send("south", "RETURN 07 7-7") == "ERR no_lease"
  expect send("south", "REQUEST 07 10") == "OK 07 17-26 offered none"
  stop_serving()

  serve_b_as("south")
  expect send("south", "REQUEST 07 10") == "OK 07 7-16 offered 15-16"
  stop_serving()
}

fn name_a_trench_like_an_option() {
  expect output_of("trench -- --ledger 100-109") == "trench --ledger has 100-109, with 10 left\n"
  serve_b_as("south")
  expect send("north", "REQUEST t 4 --ledger") == "OK t 100-103 offered none --ledger"
  stop_serving()
}

fn refuse_a_shared_token() {
  message = refusal_with("north:{token_a},south:{token_a}")
  expect message.contains("TABLETS")
  for part in ["entry 1", "entry 2", "north", "south", token_a] {
    expect not message.contains(part)
  }
}

fn keep_the_leases_past_the_last_number() {
  _ = output_of("start-at 1000000000")
  expect refusal_of("trench T9 999999999-999999999").contains("1000000000")
  serve_b_as("south")
  expect send("north", "ACK t") == "OK t 100-103 acknowledged none --ledger"
  expect send("north", "RETURN t 100-103") == "OK t 100-103 returned 100-103 --ledger"
  expect send("north", "TRENCHES") == "OK 1 end\n--ledger 100-109 0"
}

test "odd keys, numbers and names are read just as they're written" {
  with_new_ledger(() => {
    list_keys_in_ascii_order()
    keep_leading_zeros_only_in_keys()
    take_a_retyped_name_for_a_new_tablet()
    name_a_trench_like_an_option()
    refuse_a_shared_token()
    keep_the_leases_past_the_last_number()
  })
}
