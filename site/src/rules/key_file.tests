// A key may be opened years after it was saved, so this text must always be readable.
const first_format = """
  \{"code":"000001","shift":\{"weeks":60},"order":"day_first","key":\{"document":"Ito, 9 March 2021",
  "entries":[\{"stand_in":"[Tenant]","original":"Ito","owner":\{"parties":[1]}},
  \{"stand_in":"[14 January 2020]","original":"9 March 2021","owner":"date"}]}}
  """

test "a key in the first format still restores" {
  expect read(first_format)?.key.restore("[14 January 2020]: [Tenant]") == "9 March 2021: Ito"
}
