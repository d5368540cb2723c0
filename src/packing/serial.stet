// The stream of bits that differences and prediction use. These are cursor/low_bits's calls, with
// claims about the payload that they make or read.
must not panic

import cursor
import cursor/low_bits { Reader, Writer, low_mask }
import ./fields { field, has_field }

// ## Writing

// Whether the payload begins with all that has been written so far.
pub spec fn leads_to(writer: Writer, payload: [u8]) -> Bool {
  opaque
  writer.position() <= 8 * payload.size and every i in 0..writer.position() {
    low_bits.bit_at(payload, i)
      == low_bits.written_bit(writer.out, writer.out.size, writer.buffer, i)
  }
}

pub inline fn put(edit writer: Writer, value: Int, count: Int) {
  require 0 <= count <= 32
  claim writer.position() == (old writer).position() + count
  claim every payload: [u8] {
    if leads_to(writer, payload) {
      leads_to(old writer, payload)
        and has_field(payload, (old writer).position(), count, u64.wrap(value))
    }
  } by {
    at = (old writer).position()
    low_bits.written_number_reads_back(
      payload, writer.out, writer.out.size, writer.buffer, at, count,
    )
    fields.field_is_number(payload, at, count)
    mask_is_remainder(u64.wrap(value), count)
  }

  writer.put(value, count)
}

proof fn mask_is_remainder(value: u64, count: Int) {
  require 0 <= count <= 32
  claim value & low_mask(count) == value % pow2(count)
}

pub fn finish(take writer: Writer) -> List<u8> {
  claim leads_to(old writer, result) and result.size == ((old writer).position() + 7) / 8

  writer.align()
  writer.finish()
}

// ## Reading

pub spec fn payload_of(reader: Reader) -> [u8] {
  opaque
  whole(reader)
}

// Only proofs call this, since they can't name a reader's private field.
fn whole(reader: Reader) -> [u8] {
  var rest = reader
  rest.skip(rest.remaining()) catch _ {}
  rest.bytes_read()
}

pub inline fn start(payload: [u8]) -> Reader {
  claim payload_of(result) == payload and result.position == 0

  low_bits.reader(payload)
}

pub inline fn is_at_end(reader: Reader) -> Bool {
  claim result == ((reader.position + 7) / 8 == payload_of(reader).size)

  reader.remaining() < 8
}

pub inline fn skip(edit reader: Reader, count: Int) fails cursor.Error {
  claim payload_of(reader) == payload_of(old reader)
  claim succeeds == low_bits.has_bits_at(payload_of(reader), old reader.position, count)
  claim if succeeds { reader.position == old reader.position + count }

  reader.skip(count)
}

pub inline fn next(edit reader: Reader, count: Int) -> u32 fails cursor.Error {
  require 0 <= count <= 32
  claim payload_of(reader) == payload_of(old reader)
  claim succeeds == low_bits.has_bits_at(payload_of(reader), old reader.position, count)
  claim if succeeds {
    reader.position == old reader.position + count
      and result == field(payload_of(reader), old reader.position, count)
  }

  proof fields.field_is_number(payload_of(reader), reader.position, count)
  u32(reader.unsigned(count))
}

pub inline fn peek(reader: Reader) -> u64 {
  claim fields.is_ahead(result, payload_of(reader), reader.position) by {
    low_bits.buffer_has_number(
      result,
      payload_of(reader),
      reader.position,
      64 - (reader.position & 7),
      57,
    )
  }

  reader.peek()
}
