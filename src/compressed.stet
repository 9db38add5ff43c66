// The catalog's response, which is compressed once and then sent many times.
import json { Json }
import server/compression { Precompressed }
import server/http
import ./product { Product }

// The products as they were at one version.
pub data Edition is Json { version: Text, products: List<Product> }

pub type Compressed { pub readonly version: Text, response: Precompressed }

// This takes a while, so call it in `request.compute`.
pub fn Compressed.new(edition: Edition) -> Compressed {
  // The version and the body are both this edition's.
  claim result.version == edition.version
  claim before http.json(_, body) { body == json.encode(edition) }

  // A response with a strong etag wouldn't be compressed.
  etag = http.Version { tag: edition.version, weak: true }.etag()
  response = http.json(200, json.encode(edition))
    .header("etag", etag)
    .header("cache-control", "private, no-cache")
  Compressed { version: edition.version, response: Precompressed(response) }
}

pub fn Compressed.response_for(self, request: http.Request) -> http.Response {
  @response.response_for(request)
}
