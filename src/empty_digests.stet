// Some crawlers log the digest of whatever body they got, and a 304's body is empty.

const digests_of_no_bytes: List<Text> = [
  "3I42H3S6NNFQ2MSVX7XZKYAYSCX5QBYJ",                                  // SHA-1, in base 32
  "da39a3ee5e6b4b0d3255bfef95601890afd80709",                          // SHA-1
  "d41d8cd98f00b204e9800998ecf8427e",                                  // MD5
  "e3b0c44298fc1c149afbf4c8996fb92427ae41e4649b934ca495991b7852b855",  // SHA-256
]

// The digest may follow a label, such as `sha1:` or `urn:sha1:`.
pub fn is_empty_digest(fingerprint: Str) -> Bool {
  digest = fingerprint.cut_last(':').1 else fingerprint
  digests_of_no_bytes.any(known => digest.equals_no_case_ascii(known))
}

expect is_empty_digest(each("", "md5:", "urn:MD5:") + "D41d8cd98f00b204e9800998ecf8427E")

test "a fingerprint that only resembles a digest of no bytes isn't one" {
  digest = "d41d8cd98f00b204e9800998ecf8427e"
  expect not is_empty_digest(each("md5={digest}", "0{digest}", "{digest}0", "{digest}:"))
  expect not is_empty_digest(each("", "md5:", digest[1..], digest[..31]))
}
