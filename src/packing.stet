// Packs what a node holds into words of 8 bytes.
//
//   entry   a book's loans, whether it's filed, its tag and its card's address
//   link    the letter that follows the node's prefix, and the child's address
import ./books { Loans }
import ./pages { Address }

// Addresses are multiples of 8, so their low bits aren't kept.
const address_bits = pages.address_bits - 3
const filed_bit: u64 = 1 << (address_bits + 8)
const loans_shift = address_bits + 9

// An entry has this in place of any count that's as large, and the card has the real one.
pub const many_loans = (1 << (64 - loans_shift)) - 1

pub type Entry = u64
pub type Link = u64

pub inline fn address_of(word: u64) -> Address { Int(word & ((1 << address_bits) - 1)) * 8 }
pub inline fn tag_of(entry: Entry) -> u8 { u8.wrap(entry >> address_bits) }
pub inline fn capped_loans(entry: Entry) -> Loans { Int(entry >> loans_shift) }

// The cards of the *filed* books are in the order of their keys, as a first load leaves nearly all.
// So a tie between two of them is settled by their addresses, and neither card has to be read.
pub inline fn is_filed(entry: Entry) -> Bool { entry & filed_bit != 0 }

pub inline fn are_filed(first: Entry, second: Entry) -> Bool {
  claim result == (is_filed(first) and is_filed(second))

  is_filed(first & second)
}

pub fn filed(entry: Entry) -> Entry {
  claim is_filed(result) and address_of(result) == address_of(entry)
  claim capped_loans(result) == capped_loans(entry) and tag_of(result) == tag_of(entry)

  entry | filed_bit
}

pub inline fn letter_of(link: Link) -> Int { Int(link >> address_bits) }

pub fn link_to(letter: Int, child: Address) -> Link {
  (u64(letter) << address_bits) | u64(child / 8)
}

pub fn entry_for(card: Address, tag: u8, loans: Loans) -> Entry {
  claim capped_loans(result) == min(loans, many_loans) and not is_filed(result)
  claim address_of(result) == card / 8 * 8 and tag_of(result) == tag

  (u64(min(loans, many_loans)) << loans_shift) | (u64(tag) << address_bits) | u64(card / 8)
}

pub inline fn with_loans(entry: Entry, loans: Loans) -> Entry {
  claim capped_loans(result) == min(loans, many_loans) and is_same_book(result, entry)

  (u64(min(loans, many_loans)) << loans_shift) | (entry & ((1 << loans_shift) - 1))
}

pub spec fn is_same_book(first: Entry, second: Entry) -> Bool {
  address_of(first) == address_of(second)
    and tag_of(first) == tag_of(second)
    and is_filed(first) == is_filed(second)
}
